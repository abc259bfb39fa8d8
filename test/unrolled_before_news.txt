   0=========10========20========30========40========50========
 0
 1
 2
 3
 4                               xxxx
 5                               xxxxx
 6
 7
 8
 9
10
   ============================================================
   60========70========80========90========100=======110=======
 0
 1
 2
 3
 4
 5
 6
 7
 8
 9
10
   ============================================================
   120=======130=======140=======150=======160=======170=======
 0
 1
 2
 3
 4
 5
 6
 7
 8
 9
10
   ============================================================
   180=======190=======200=======210=======220=======230=======
 0
 1
 2
 3
 4
 5
 6
 7
 8
 9
10
   ============================================================
   240=======250=======260=======270=======280=======290=======
 0
 1
 2
 3
 4
 5                               x****
 6                               xxxx
 7
 8
 9
10
   ============================================================
   300=======310=======320=======330=======340=======350=======
 0
 1
 2
 3
 4
 5
 6
 7
 8
 9
10
   ============================================================
   360=======370=======380=======390=======400=======410=======
 0
 1
 2
 3
 4
 5
 6
 7
 8
 9
10
   ============================================================
   420=======430=======440=======450=======460=======470=======
 0
 1
 2
 3
 4
 5
 6
 7
 8
 9
10
   ============================================================
The ribbon today, on Old Selvage's lap 1, in spring.