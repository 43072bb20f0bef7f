# An invented match, to try the scoreboard on.
match: Harbour Cup final, Northbridge v Southport
overs: 20

innings: Northbridge = Ames, Bellamy, de Silva, Okafor, Whitlock, Marsh, Pryce, Haddad, Tennant, Lowe, Quigley

bowler: Yardley  # over 1
0
1
0
1
0 caught Reid
1

bowler: Garner  # over 2
2
2
0
0
4
1

bowler: Yardley  # over 3
1
4
0
2
6
2

bowler: Garner  # over 4
1
0
0
1
4
0 lb

bowler: Voss  # over 5
0 wd
0
0
0
4
4
2

bowler: Khan  # over 6
1
1
2
1
1
1

bowler: Voss  # over 7
4
6
6
0 wd
0
1
0

bowler: Khan  # over 8
2
2
1
0
0
0

bowler: Ibarra  # over 9
0
1
2
2
0 nb
0
0

bowler: Voss  # over 10
1
1
0 stumped Calder
1
1
6

bowler: Ibarra  # over 11
2
6
1
4
0
4

bowler: Khan  # over 12
1
1
0
1
0 lb
0

bowler: Ibarra  # over 13
0
0 caught Voss
2
0
0 caught Khan
2

bowler: Voss  # over 14
1
1
6
4
0
0

bowler: Ibarra  # over 15
0
0
1
0
4
4

bowler: Yardley  # over 16
1
1
1
1
2
1

bowler: Garner  # over 17
1
1
6
0
1
0

bowler: Khan  # over 18
1
1
6
6
0 wd
1
2

bowler: Yardley  # over 19
0
0 b
3
0
0 wd
0 run out Sutcliffe
1

bowler: Garner  # over 20
4
0 stumped Calder
0 lbw
0 caught Ibarra
4
1

innings: Southport = Fairley, Nair, Sutcliffe, Mbeki, Reid, Calder, Ibarra, Khan, Voss, Garner, Yardley

bowler: Quigley  # over 1
0 caught Quigley
4
1
4
0 bowled
2

bowler: Lowe  # over 2
4
1
0
3
0
0

bowler: Quigley  # over 3
0 nb
0
1
0
2
6
2

bowler: Lowe  # over 4
4
0
1
3
1
0

bowler: Tennant  # over 5
0
4
1
4
1
1

bowler: Haddad  # over 6
1
0 wd
1
0
1
4
0 caught Okafor

bowler: Tennant  # over 7
4
1
0
0
4
0 lb

bowler: Haddad  # over 8
0 bowled
1
2
1
0
0

bowler: Pryce  # over 9
1
2
0 wd
1
0
1
0

bowler: Tennant  # over 10
2
3
0
2
4
1

bowler: Pryce  # over 11
1
0
1
6
1
1

bowler: Haddad  # over 12
4
1
1
0 caught Lowe
4
0 run out Lowe

bowler: Pryce  # over 13
1
4
0 caught Marsh
1
4
2

bowler: Tennant  # over 14
4
1
4
2
1
0 lb

bowler: Pryce  # over 15
2
0
1
0 wd
0
1
1

bowler: Quigley  # over 16
1
4
1
1
2
6

bowler: Lowe  # over 17
2
1
3
1
1
0

bowler: Haddad  # over 18
0
1
4
1
0
1

bowler: Quigley  # over 19
1
0
0
1
0
2

bowler: Lowe  # over 20
0
0
2
2
1
6
