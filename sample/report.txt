Contacts: 30

Changed spellings: 20
  id  typed                     old cleaner              new cleaner
  5   walter pruitt, jr         Jr Walter Pruitt         Walter Pruitt Jr.
  6   Annika van der Meulen     Annika Van Der Meulen    Annika van der Meulen
  7   MEULEN, ANNIKA VAN DER    Annika Van Der Meulen    Annika van der Meulen
  9   Tessa Okafor-Lind         Tessa Okafor Lind        Tessa Okafor-Lind
  10  tessa okafor - lind       Tessa Okafor Lind        Tessa Okafor-Lind
  11  Tessa Marsh-Lind          Tessa Marsh Lind         Tessa Marsh-Lind
  14  Orla O'Rourke             Orla O'rourke            Orla O'Rourke
  15  ORLA O’ROURKE             Orla O’rourke            Orla O’Rourke
  16  Desmond Achterberg III    Desmond Achterberg Iii   Desmond Achterberg III
  17  Achterberg, Desmond, 3rd  Desmond 3rd Achterberg   Desmond Achterberg 3rd
  18  DESMOND ACHTERBERG IV     Desmond Achterberg Iv    Desmond Achterberg IV
  19  juno weaver               Juno Weaver              juno weaver               (confirmed)
  21  Marcel DeLaCroix          Marcel Delacroix         Marcel DeLaCroix          (confirmed)
  22  EUAN MACLEOD              Euan Macleod             Euan MacLeod
  23  PIERS FFOLKES             Piers Ffolkes            Piers ffolkes
  24  dr. hana mcallister, phd  Phd Dr. Hana Mcallister  Dr. Hana McAllister, PhD
  25  Hana McAllister           Hana Mcallister          Hana McAllister
  26  samir al-haddad           Samir Al Haddad          Samir al-Haddad
  27  Park Min-jun              Park Min Jun             Park Min-jun
  28  Mr and Mrs Thackeray      Mr And Mrs Thackeray     Mr and Mrs Thackeray      (unclear)

Groups that would merge: 2
  1.    6   Annika van der Meulen
        7   Annika van der Meulen
  with  8   Annika Vandermeulen
  2.    14  Orla O'Rourke
  with  15  Orla O’Rourke

Groups that would split: 3
  1.    3   Walter Pruitt Jr.
        5   Walter Pruitt Jr.
  from  4   Walter Pruitt Sr.
  2.    9   Tessa Okafor-Lind
        10  Tessa Okafor-Lind
  from  11  Tessa Marsh-Lind
  3.    16  Desmond Achterberg III
        17  Desmond Achterberg 3rd
  from  18  Desmond Achterberg IV

Unclear names, left as typed: 1
  28  Mr and Mrs Thackeray
