#!/bin/sh
# README.md's saving host mustn't lose stored work. This runs it in a program of its own, changed only
# in what it builds and when it saves.
set -e
. test/support/new_program.sh

example "Saving" > example.txt
sed '/^fn main/,$d' example.txt > src/main.stet
cat >> src/main.stet <<'END'
// Lists the xs that have a block. Then for each x that it reads, it places one there and saves.
fn main() {
  var host = recover()
  row = List.filled_by(100, x => Cell { x: i32(x), y: 0, z: 0 })
  built = row.filter(cell => host.world.block_at(cell) == 1)
  Console.print("started with{built.map(cell => " {cell.x}").join("")}")
  io.stdin().each_line(line => {
    x = line.utf8_lossy().to_int() else panic("each line is an x")
    host.world.place(Stamp { player: 7, time: 1400 }, row[x], 1)
    host.autosave()
    Console.print("stored {x}")
  })
}
END
stet build src/main.stet --dev -o host > built.txt 2>&1 || { cat built.txt; exit 1; }

broken() { echo "$1" >&2; exit 1; }

starts_with() {
  said=$(./host < /dev/null)
  [ "$said" = "started with$1" ] || broken "it should have started with$1, but it $said"
}

# Checks that a host that would place a block fails with a message, and changes no file.
refuses() {
  before=$(cksum world/*)
  if said=$(echo 1 | ./host 2> refusal.txt); then broken "it should have said '$1', but it $said"; fi
  grep -q "$1" refusal.txt || broken "it should have said '$1', and not: $(cat refusal.txt)"
  [ "$(cksum world/*)" = "$before" ] || broken "it said '$1', but changed the pieces"
}

for x in 0 1 2 3 4; do echo $x | ./host > /dev/null; done
mv world five_runs
after_five_runs() { rm -rf world; cp -R five_runs world; }

# It names the first missing piece, and starts once they're back.
for missing in 2 0 "0 1 2 3 4"; do
  after_five_runs
  for piece in $missing; do rm world/$piece; done
  refuses "piece ${missing%% *} is missing"
  for piece in $missing; do cp five_runs/$piece world; done
  starts_with " 0 1 2 3 4"
done

# It drops a last update that's half written, and passes over files that aren't pieces.
after_five_runs
head -c $(($(wc -c < five_runs/5) / 2)) five_runs/5 > world/5
for name in notes.txt 6.tmp 06 +6 -1; do echo "not a piece" > "world/$name"; done
starts_with " 0 1 2 3"
echo 7 | ./host > /dev/null
starts_with " 0 1 2 3 7"

# It refuses a damaged full save, but removes a damaged last update before it has saved anything.
change_last_byte() {
  { head -c $(($(wc -c < five_runs/$1) - 1)) five_runs/$1
    tail -c 1 five_runs/$1 | LC_ALL=C tr '\000-\377' '\001-\377\000'; } > world/$1
}

after_five_runs
change_last_byte 0
refuses "the piece at index 0 is damaged"
after_five_runs
change_last_byte 5
starts_with " 0 1 2 3"
[ "$(echo world/*)" = "world/0 world/1 world/2 world/3 world/4" ] || broken "it left $(echo world/*)"

# Whichever pieces are left, it either starts with all of them or refuses. It never changes one.
for set in $(seq 0 63); do
  rm -rf world
  mkdir world
  kept='' gap='' is_whole=yes blocks=''
  for piece in 0 1 2 3 4 5; do
    if [ $((set >> piece & 1)) = 0 ]; then gap=${gap:-$piece}; continue; fi
    cp five_runs/$piece world
    kept="$kept $piece"
    if [ -n "$gap" ]; then is_whole=no; fi
    if [ $piece != 0 ]; then blocks="$blocks $((piece - 1))"; fi
  done

  if [ $is_whole = no ]; then refuses "piece $gap is missing"; continue; fi
  echo 7 | ./host > /dev/null
  starts_with "$blocks 7"
  for piece in $kept; do
    cmp -s five_runs/$piece world/$piece || broken "it changed piece $piece of$kept"
  done
done

# These run a host in the background, which places what it's told to.
start_host() {
  rm -f orders answers
  mkfifo orders answers
  ./host < orders > answers 2> refusal.txt &
  running=$!
  exec 3> orders 4< answers
  read -r said <&4
}

place() { echo "$1" >&3; read -r said <&4; }

# It can't notice that the last piece is missing, but it doesn't overwrite it if it turns up late.
after_five_runs
rm world/5
start_host
cp five_runs/5 world
if place 7; then broken "it $said over piece 5"; fi
if wait $running; then broken "it should have failed"; fi
grep -q "piece 5 is already stored" refusal.txt || broken "it said: $(cat refusal.txt)"
starts_with " 0 1 2 3 4"

# A second host is kept out while the first is running, but not once that has crashed.
rm -rf world
start_host
place 0
refuses "another host is running"
place 2
kill -9 $running
wait $running 2> /dev/null || true
starts_with " 0 2"

# However hosts overlap, each one stores its block or says why not, and no stored block is lost.
for round in $(seq 20); do
  if [ $((round % 2)) = 0 ]; then rm -rf world; blocks=''; else after_five_runs; blocks=' 0 1 2 3 4'; fi
  for x in 5 6 7 8; do echo $x | ./host > said$x.txt 2>&1 & done
  wait
  grep -q '^stored' said?.txt || broken "none of four hosts stored its block"
  for x in 5 6 7 8; do
    if grep -q '^stored' said$x.txt; then blocks="$blocks $x"; fi
  done

  starts_with "$blocks"
  for x in 5 6 7 8; do
    grep -Eq '^stored|another host is running' said$x.txt || broken "it said: $(cat said$x.txt)"
  done
done
