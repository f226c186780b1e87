595279 moves, 182668 blocked, 171578 stalled, 50475 out of reach, hash 4083ea65a0f43122
no grasps                  | 0 moves, 0 blocked, 0 stalled, 0 out of reach, hash 0000000000000000
one grasp                  | 3266 moves, 1159 blocked, 485 stalled, 90 out of reach, hash 8c05c301b5971dca
one grasp, one start       | 3186 moves, 1172 blocked, 552 stalled, 90 out of reach, hash 4c97a04fc235146d
one grasp, 1,000 starts    | 117 moves, 29 blocked, 37 stalled, 17 out of reach, hash e4b5412384043409
20 grasps                  | 10904 moves, 2740 blocked, 4651 stalled, 1705 out of reach, hash c9a1d44a3f687051
500 grasps, one start      | 48535 moves, 15314 blocked, 27946 stalled, 8205 out of reach, hash 32b9bfc50bfe49e9
500 grasps, 3 steps        | 1268 moves, 232 blocked, 90295 stalled, 8205 out of reach, hash a91a00d81412ac73
500 grasps, to a nanometer | 11277 moves, 2653 blocked, 4625 stalled, 1445 out of reach, hash d5883217c53e177b
500 grasps, to 2 cm        | 36320 moves, 5265 blocked, 7320 stalled, 1095 out of reach, hash 2e9bf33ebefa4c97
500 grasps, no boxes       | 34007 moves, 0 blocked, 12018 stalled, 3975 out of reach, hash 0d34dd7efd87c089
500 grasps, 5,000 boxes    | 3026 moves, 484 blocked, 1075 stalled, 415 out of reach, hash de41dc1f23d4f4b6
one grasp, 5,000 boxes     | 324 moves, 28 blocked, 107 stalled, 41 out of reach, hash 9445c61dce3399ae
500 grasps, 3 joints       | 0 moves, 0 blocked, 44380 stalled, 5620 out of reach, hash 9aa7e0cbc38aefdb
500 grasps, 100 joints     | 838 moves, 1662 blocked, 0 stalled, 0 out of reach, hash 108ba762d2ae5019
200,000 grasps             | 130543 moves, 45442 blocked, 20045 stalled, 3970 out of reach, hash 63e6f38104111ace
200,000 grasps, in steps   | 130504 moves, 45477 blocked, 20049 stalled, 3970 out of reach, hash 2a045e5e5e36941a
the demo                   | 80 routes of 400 poses, 0 swings and 84 approaches blocked, 8 stalled, hash b746f8a2f5afde68
ten via poses              | 80 routes of 400 poses, 0 swings and 84 approaches blocked, 8 stalled, hash b746f8a2f5afde68
no boxes                   | 308 routes of 1564 poses, 0 swings and 0 approaches blocked, 20 stalled, hash 0153d50d409c181f
to 2 cm                    | 92 routes of 193 poses, 7 swings and 103 approaches blocked, 14 stalled, hash 9715888190a20093
to a micron, sway included | 80 routes of 8023 poses, 0 swings and 84 approaches blocked, 8 stalled, hash 10afbd1f2b99658b
steps of 0.01 degrees      | 80 routes of 400 poses, 0 swings and 84 approaches blocked, 8 stalled, hash 4915875b544d1d15
seven joints, 40 boxes     | 167 routes of 993 poses, 58 swings and 5 approaches blocked, 0 stalled, hash aeac7b108fe1020d
50 grasps, 5,000 boxes     | 30 routes of 211 poses, 0 swings and 0 approaches blocked, 0 stalled, hash d4db484cab4ffacc
