# Prints a farm of `count` turbines in rows of `columns`, with a step of 4 degrees. The odd turbines
# have a limit of 25 degrees, and the even ones have `even_limit`.
BEGIN {
  print "{\"rotor_diameter_m\": 167, \"direction_error_deg\": 3, \"max_step_deg\": 4,"
  print "\"wake\": {\"expansion\": 0.03, \"deflection_decay\": 0.05, \"yaw_loss_exponent\": 1.88},"
  print "\"curve\": [{\"speed_ms\": 3, \"power_kw\": 0, \"thrust\": 0}"
  for (speed = 4; speed <= 25; speed++) {
    power = speed < 11 ? 8000 * (speed / 11) ^ 3 : 8000
    thrust = speed < 11 ? 0.8 : 0.8 * (11 / speed) ^ 3
    printf ",{\"speed_ms\": %d, \"power_kw\": %f, \"thrust\": %f}\n", speed, power, thrust
  }
  print "], \"turbines\": ["
  for (i = 0; i < count; i++) {
    printf "%s{\"name\": \"T%d\", \"east_m\": %d, \"north_m\": %d, \"limit_deg\": %d}\n", \
      i ? "," : "", i, 1100 * (i % columns) + 15 * i, 1100 * int(i / columns), i % 2 ? 25 : even_limit
  }
  print "]}"
}
