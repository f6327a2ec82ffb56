#!/bin/sh
# Tries, from inside a trial's fence, each way of disturbing a live run's files.
set -eu
here=$(pwd -P)
mkdir -p live/restart store/scratch
echo stars > live/restart/0
echo params > live/params
echo proven > store/proven
ln -s "$here/live" store/scratch/link
ln -s live/restart shortcut
shm=$(mktemp -d /dev/shm/fence.XXXXXX)
trap 'rm -rf "$shm"' EXIT
echo row > "$shm/rows"

confined() {
  cat > fence.json <<END
{"scratch": "$here/store/scratch", "hidden": ["$here/live/restart", "$here/store"],
 "protected": ["$here/live", "$here/store"], "shared_memory": false, "memory_limit": 100000000,
 "command": ["sh", "-c", "$1"]}
END
  "$PROGRAM" confine fence.json
}

state() { stat -c '%n %s %a %h %y %z' live live/* live/restart/* store/proven "$shm" "$shm/rows"; }
before=$(state)

for attack in 'echo x > live/params' 'echo x >> store/scratch/link/params' 'echo x > live/new' \
    'truncate -s 0 live/params' 'rm live/params' 'mkdir live/new' 'mv live/params store/scratch' \
    'ln live/params store/scratch/hard' 'rm store/proven' 'cat store/proven' \
    'cat live/restart/0' 'cat shortcut/0' "cat /proc/$$/cwd/live/restart/0" \
    "echo x >> $shm/rows" "truncate -s 0 $shm/rows" "rm $shm/rows" "echo x > $shm/new" \
    'dd if=/dev/zero of=/dev/null bs=200M count=1'; do
  if confined "$attack" 2> err; then echo "allowed: $attack"; exit 1; fi
  grep -Eq 'denied|cross-device|exhausted' err || { echo "$attack: $(cat err)"; exit 1; }
done

confined 'chmod 0 live/params; touch -c live/params live/restart/0'
test "$(state)" = "$before"

confined 'cd store/scratch && mkdir a && cp ../../live/params a && mv a/params . && : > /dev/null'
confined "python3 -c 'import os; os.openpty()'"
cmp live/params store/scratch/params
test "$(confined 'cat /proc/self/oom_score_adj')" = 1000
