#!/bin/sh
# Tests what only the built program, $PROGRAM, shows: raw bytes, pipes and streams that fail.
set -eu

# Runs a shell line, and checks its exit code, its output and its errors.
check() {
  code=0
  sh -c "$1" > out 2> err || code=$?
  if [ "$code" != "$2" ] || [ "$(cat out)" != "$3" ] || [ "$(cat err)" != "$4" ]; then
    echo "$1: exit code $code, output '$(cat out)', errors '$(cat err)'"
    exit 1
  fi
}

check 'echo "set a m = 1[ft]" | "$PROGRAM"' 0 'ok a' ''
check '"$PROGRAM" "" < /dev/null' 2 '' 'usage'

# Only a comment may hold bytes that aren't UTF-8.
check 'printf "# \377\nget \377\n" | "$PROGRAM"' 1 'error syntax' 'line 2: error syntax'

# Just one whole byte-order mark is skipped, even if it arrives in pieces. It isn't a space.
check '(printf "\357"; sleep 0.2; printf "\273\277dump\n") | "$PROGRAM"' 0 'end' ''
for start in '\357\273\277\357\273\277' ' \357\273\277' '\357\273'; do
  check "printf '${start}dump\n' | \"\$PROGRAM\"" 1 'error syntax' 'line 1: error syntax'
done

# README.md's first example.
"$PROGRAM" > out <<'END'
rule openings over 0.5[m2]
group walls m2 raw
set height m = 2400[mm]
set hall m2 into walls = net(12[m] * height, openings, 1.8[m2], 2, 0.25[m2], 1)
set bath m2 into walls = net(8[m] * height, openings, 1.8[m2], 1)
order sheets ea = up(waste(sum(walls), 10) / 2.88[m2], 1)
get hall
orders
set height m = 2700[mm]
orders
END
diff - out <<'END'
ok openings
ok walls
ok height
ok hall
ok bath
ok sheets
hall 25.200 m2 raw
sheets 17.000 ea wasted
end
ok height bath hall sheets
sheets 19.000 ea wasted
end
END

# README.md's way to save a takeoff, and to reload it.
printf '%s\n' 'set wall m2 = 10[m2]' 'order board m2 = waste(wall, 10) * 12' 'dump' | "$PROGRAM" |
  sed -nE '/^(set|order|rule|group)[[:blank:]]/p; $p' > saved.txt
check '"$PROGRAM" < saved.txt' 0 "$(printf 'ok wall\nok board\nend')" ''
check 'echo get board | cat saved.txt - | "$PROGRAM" | tail -n 1' 0 'board 132.000 m2 wasted' ''

check '"$PROGRAM" < .' 2 '' 'io'
if [ -w /dev/full ]; then
  check 'echo dump | "$PROGRAM" > /dev/full' 2 '' 'io'
  check 'echo x | "$PROGRAM" 2> /dev/full' 2 'error syntax' ''
fi

# Each answer arrives before the next line is sent.
mkfifo questions answers
timeout 20 "$PROGRAM" < questions > answers &
exec 3> questions 4< answers
echo 'set a m = 1[m]' >&3
read -r answer <&4
[ "$answer" = 'ok a' ]
exec 3>&-
wait $!
