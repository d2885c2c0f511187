#!/bin/sh
# Checks that the loads in bench/ get the answers that they got before the package was tuned, in the
# same order, and that restarts don't change them. Run it from the top of the project.
set -e
stet build bench/month.stet -o tmp/month
stet build bench/unusual.stet -o tmp/unusual
{ tmp/month; tmp/month restarted; tmp/month crowded; tmp/unusual; } > tmp/answers.txt
diff - tmp/answers.txt <<END
120,813,409 changes listed, checksum 83dd1cd95bda5207
120,813,409 changes listed, checksum 83dd1cd95bda5207
99,592,586 changes listed, checksum c415e79bb7e49ca0
tiny worlds: checksum c7cea9b7173f2651
scattered: checksum 63a149955313edb6
many players: checksum 06b96f14941fa519
many kinds: checksum 027260d835728476
noisy pastes: checksum eb45eb312bb86b55
piled undos: checksum 32267c8c05096f47
END
echo "The answers are the same."
