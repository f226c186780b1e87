595052 moves, 182605 blocked, 171868 stalled, 50475 out of reach, hash 0412fa722f17d1c5
no grasps                  | 0 moves, 0 blocked, 0 stalled, 0 out of reach, hash 0000000000000000
one grasp                  | 3265 moves, 1159 blocked, 486 stalled, 90 out of reach, hash 32519eadd25d065c
one grasp, one start       | 3186 moves, 1172 blocked, 552 stalled, 90 out of reach, hash 4c97a04fc235146d
one grasp, 1,000 starts    | 117 moves, 29 blocked, 37 stalled, 17 out of reach, hash e4b5412384043409
20 grasps                  | 10895 moves, 2740 blocked, 4660 stalled, 1705 out of reach, hash d3e133f9b3c4ba3c
500 grasps, one start      | 48513 moves, 15312 blocked, 27970 stalled, 8205 out of reach, hash c873c07a41213143
500 grasps, 3 steps        | 403 moves, 73 blocked, 91319 stalled, 8205 out of reach, hash ff1e555f298d91df
500 grasps, to a nanometer | 11277 moves, 2653 blocked, 4625 stalled, 1445 out of reach, hash d5883217c53e177b
500 grasps, to 2 cm        | 30939 moves, 5443 blocked, 12523 stalled, 1095 out of reach, hash c31b910e436fec34
500 grasps, no boxes       | 33975 moves, 0 blocked, 12050 stalled, 3975 out of reach, hash 13d383d7ccb30cc0
500 grasps, 5,000 boxes    | 3021 moves, 484 blocked, 1080 stalled, 415 out of reach, hash 5301a32a91547322
one grasp, 5,000 boxes     | 324 moves, 28 blocked, 107 stalled, 41 out of reach, hash 9445c61dce3399ae
500 grasps, 3 joints       | 0 moves, 0 blocked, 44380 stalled, 5620 out of reach, hash 9aa7e0cbc38aefdb
500 grasps, 100 joints     | 838 moves, 1662 blocked, 0 stalled, 0 out of reach, hash 108ba762d2ae5019
200,000 grasps             | 130503 moves, 45437 blocked, 20090 stalled, 3970 out of reach, hash 01e5092ef76c4549
