# The model and its speed

## Wakes
The model is the Gaussian wake of IEA Wind Task 37, with Jiménez's deflection. Below, k is the farm's
`wake.expansion`, b its `wake.deflection_decay` and p its `wake.yaw_loss_exponent`.

A rotor at an angle γ to a wind of speed u reads both curves at u cos(γ)^(p/3), and its thrust T is
the curve's times cos²γ. At x diameters behind it and y to the left, its wake takes this part of the
free wind. Wakes add as the root of the sum of their squares.

    w = k x + 1/√8                    the wake's width
    v = w² + 1/16                     spread over a rotor (just w² at the hub)
    c = ½ T sin(γ) x / (1 + 2 b x)    where its center has been steered to
    (1 − √(1 − T / 8w²)) (w² / v) exp(−(y − c)² / 2v)

## Time and memory
The search goes through each direction's turbines from upwind, on all cores. Each lane of a vector
tries one angle at one speed. These figures are for four cores with AVX-512 and 30 years of
ten-minute readings:

| Turbines | Direction error | Step | Time | Memory |
|-|-|-|-|-|
| 80 | 3° | 5° | 0.3 s | 14 MB |
| 80 | 15° | 1° | 2 s | 22 MB |
| 200 | 3° | 5° | 1.4 s | 30 MB |
| 200 | 5° | 3° | 2.6 s | 33 MB |
| 500 | 3° | 5° | 10 s | 87 MB |

Entries at and near a restriction are searched for longer. With 1,000 rows all around the circle, a
run takes about twice as long.

With a least angle of 2° or more, every entry is searched for longer, and a run takes up to twice the
memory. With a step of 5°, it takes **about 2.5 to 4 times as long** as it does without one: 3.5 times
for 200 turbines in ten staggered rows of 20 at 550 by 500 m, with a least angle of 3°. A wider step
leaves more angles to try, so that farm takes about 5 times as long with a step of 10°, and 9 times
with one of 90°.

A record that comes through a pipe, or whose rows have quotes or numbers such as `1e1`, is read
whole. That takes its size in memory, and about 0.15 s more for 30 years.

Near a steep stretch of a curve, a long row multiplies the lanes' rounding. So each reported power
carries a bound on its error, and a wind whose bound is too large is worked out again in F64. On
usual farms that's rare, but a tight one that goes from rest to full thrust in 0.1 m/s takes about a
third longer.
