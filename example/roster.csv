class,surname,given name,id
3B,Nguyễn,Linh,201
3A,Smithers,Joe,101
3A,Álvarez,Inés,102
3B,Dean,Holly,202
3A,O'Brien,Niamh,103
3A,Smith-Jones,Ava,104
3A,Zhang,Wei,105
3B,de la Cruz,Mateo,203
3A,Abbott,Sam,106
3A,Ødegaard,Liv,107
3A,Smith,Noah,108
3B,Kowalski,Ola,204
3A,Avery,Tom,109
3A,Haddad,Rami,110
3B,Müller,Jonas,205
3A,Patel,Mira,111
3B,Ito,Ren,206
