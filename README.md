# wakesteer

Finds the turbine angles that steer a wind farm's wakes aside. SPEC.md describes it.
