#!/bin/sh
# Tries the built program, $PROGRAM, on a real disk. It runs in an empty folder.
set -eu

printf '%s\n' 'insert 0 "olá"' 'silence 1s' 'speech 1s' 'delete 0 2' retake > session
"$PROGRAM" record aula session
[ "$(cat aula/final.txt)" = 'olá' ]
[ "$(tail -n 1 aula/cuts.csv)" = '0:02.000,0:01.000,48000,48000,1' ]
"$PROGRAM" text aula/lesson.rec > replayed
cmp replayed aula/final.txt
"$PROGRAM" wav aula/lesson.rec > aula.wav
[ "$(wc -c < aula.wav)" -eq 96044 ]
