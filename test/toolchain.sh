#!/bin/sh
# Follows a parallel build by a real compiler, whose tools open their outputs in their own ways.
set -eu
. "$(dirname "$0")/helpers"

firmware_case 'a parallel build'
echo '#define BOARD 1' > include/board.h
echo 'int main(void) { return 0; }' > apps/httpd.c
for n in $(seq 20); do
  printf '#include "../include/board.h"\nint f%d(void) { return BOARD; }\n' "$n" > "apps/f$n.c"
done
cat > build <<'END'
set -e
ls apps | xargs -P 8 -I @ cc -c -o out/apps/@.o apps/@
cc -o out/apps/httpd out/apps/*.o
tar cf image.tar rootfs out/apps/httpd
END
expect_verdict clean '' 'echo "int g;" >> apps/f1.c; sh build'
expect_line '  apps/f1.c'
expect_line '  apps    keep    22 sources opened, 22 outputs written'

rm out/apps/*
expect_verdict mixed 'kernel apps image' 'sh build; sed -i s/1/2/ include/board.h'
expect_line '  include/board.h: changed after it was first opened [kernel, apps]'
