#!/bin/sh
# Runs the built program, $PROGRAM, on real files and links. It starts in an empty folder.
set -eu

expect_exit() {
  expected_code=$1
  shift
  code=0
  "$@" > out 2> err || code=$?
  if [ "$code" != "$expected_code" ]; then
    echo "$*: expected exit code $expected_code, but got $code: $(cat err)"
    exit 1
  fi
}

printf '%-16s%s\r\n' 'Ann Lee' 'Bo Ray' '1200 Meadow Ave' '2 Oak St' \
  'Salem OR 97301' 'Bend OR 97701' > in
cp in original
cat > expected <<END
page,file_line,column,line_1,line_2,line_3
1,1,1,Ann Lee,1200 Meadow Ave,Salem OR 97301
1,1,2,Bo Ray,2 Oak St,Bend OR 97701
END
expect_exit 0 "$PROGRAM" records in
diff expected out

ln -s in link
expect_exit 2 "$PROGRAM" records in --out link
expect_exit 2 "$PROGRAM" records link --review in
cmp original in

printf 'page,file_line,column,action,line_1\n1,1,1,drop,\n' > marked
cp marked marked_before
ln -s marked soft
ln marked hard
for name in soft hard "$PWD/marked"; do
  for output in --out --review; do
    expect_exit 2 "$PROGRAM" records in --corrections marked "$output" "$name"
    grep -q overwrite err
    expect_exit 2 "$PROGRAM" records in --corrections "$name" "$output" marked
    grep -q overwrite err
    expect_exit 2 "$PROGRAM" records in "$output" "$name"
    grep -q overwrite err
  done
done
cmp marked_before marked

# An output that isn't an ordinary file is written, without being read for marks first.
mkfifo pipe
timeout 20 cat pipe > piped &
expect_exit 0 timeout 20 "$PROGRAM" records in --out pipe --review /dev/null
wait
diff expected piped
expect_exit 0 "$PROGRAM" records in --out /dev/stdout --review /dev/stderr
diff expected out
"$PROGRAM" records in --out /dev/stdout 2> err | diff expected -
