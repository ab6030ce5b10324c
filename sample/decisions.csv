decision,id_1,id_2,note
same,9,11,changed her name
different,19,20,aunt and niece
