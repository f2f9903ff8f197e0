#!/bin/sh
# Solves problems with the stand-in, on a real pseudo-terminal.
set -eu

cat > expected <<'END'
> 1/2 + 1/3
verified: 5/6
> (x + 1)^(n/2) / (3*y) - (a - b)
verified: (x + 1)^(n/2)/(3*y) - (a - b)
> matrix([1/2, x^2], [-3, 1/(1 + 1/x)])^-1
verified: matrix([1/2, x^2], [-3, 1/(1 + 1/x)])^(-1)
END
sed -n 's/^> //p' expected > problems
"$PROGRAM" solve problems > out
diff expected out
