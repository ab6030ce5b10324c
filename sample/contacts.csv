id,name,confirmed,town
1,Priya Raman,,Ashby
2,"RAMAN, PRIYA",,Ashby
3,Walter Pruitt Jr.,,Corfe
4,Walter Pruitt Sr.,,Corfe
5,"walter pruitt, jr",,Corfe
6,Annika van der Meulen,,Dunmow
7,"MEULEN, ANNIKA VAN DER",,Dunmow
8,Annika Vandermeulen,,Dunmow
9,Tessa Okafor-Lind,,Eyam
10,tessa okafor - lind,,Eyam
11,Tessa Marsh-Lind,,Frome
12,Inés Muñoz,,Goole
13,INES MUNOZ,,Goole
14,Orla O'Rourke,,Hythe
15,ORLA O’ROURKE,,Hythe
16,Desmond Achterberg III,,Ilkley
17,"Achterberg, Desmond, 3rd",,Ilkley
18,DESMOND ACHTERBERG IV,,Ilkley
19,juno weaver,yes,Jarrow
20,Juno Weaver,no,Jarrow
21,Marcel DeLaCroix,yes,Kendal
22,EUAN MACLEOD,,Leek
23,PIERS FFOLKES,,Marlow
24,"dr. hana mcallister, phd",,Neston
25,Hana McAllister,,Neston
26,samir al-haddad,,Oakham
27,Park Min-jun,,Penryn
28,Mr and Mrs Thackeray,,Ripon
29,Søren Bækgaard,,Selby
30,Soren Baekgaard,,Selby
