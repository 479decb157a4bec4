# "Hoje vamos escrever uma função."
speech 3s
insert 0 "def saudação(nome):\n"
silence 600ms

# "Agora a gente imprime... opa, apaguei o nome!"
speech 2s
insert 20 "    pirnt("
delete 4 8
speech 1s
silence 1s
retake

# "Agora a gente imprime a saudação."
speech 2.5s
insert 20 "    print(f'Olá, {nome}!')\n"
silence 500ms
