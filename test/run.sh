#!/bin/sh
# Tries the built program, $PROGRAM, in an empty folder.
set -e

cat > take <<'END'
{"version":1,"settings":{"tempo":120,"key":"a","scale":"minor","voices":4}}
{"step":0,"processes":[{"pid":7,"started":1,"parent":0,"name":"sh","cpu_ms":0,"memory_kib":900}]}
END
"$PROGRAM" replay take > score
printf '0 on 1 81 68 7 sh\n125 off 1 81\n' | diff - score
