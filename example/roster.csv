class,surname,given name,id
3A,Zhang,Wei,101
3A,Álvarez,Inés,102
3A,O'Brien,Niamh,103
3A,Smith-Jones,Ava,104
3A,Abbott,Sam,105
3B,Müller,Jonas,201
3B,Dean,Holly,202
3B,Kowalski,Ola,203
3B,Ito,Ren,204
