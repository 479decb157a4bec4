text "# aula\n"
speech 1s
insert 7 "pirnt"
retake
# The editor hasn't read the show yet, so this key is stale.
insert 12 "("
# Now it has replaced its text.
shown 1
speech 1s
insert 7 "print()\n"
