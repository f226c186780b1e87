595045 moves, 182604 blocked, 171876 stalled, 50475 out of reach, hash a411f211fcbc790f
no grasps                  | 0 moves, 0 blocked, 0 stalled, 0 out of reach, hash 0000000000000000
one grasp                  | 3265 moves, 1159 blocked, 486 stalled, 90 out of reach, hash dac71cedf5e7fae7
one grasp, one start       | 3186 moves, 1172 blocked, 552 stalled, 90 out of reach, hash 8b8aab7894261c78
one grasp, 1,000 starts    | 117 moves, 29 blocked, 37 stalled, 17 out of reach, hash e4b5412384043409
20 grasps                  | 10895 moves, 2740 blocked, 4660 stalled, 1705 out of reach, hash d3e133f9b3c4ba3c
500 grasps, one start      | 48512 moves, 15312 blocked, 27971 stalled, 8205 out of reach, hash 8698f1ce19a1e77c
500 grasps, 3 steps        | 403 moves, 73 blocked, 91319 stalled, 8205 out of reach, hash ff1e555f298d91df
500 grasps, to a nanometer | 11277 moves, 2653 blocked, 4625 stalled, 1445 out of reach, hash d5883217c53e177b
500 grasps, to 2 cm        | 30939 moves, 5442 blocked, 12524 stalled, 1095 out of reach, hash e7c381d58204d07e
500 grasps, no boxes       | 33975 moves, 0 blocked, 12050 stalled, 3975 out of reach, hash 1f8756205c152799
500 grasps, 5,000 boxes    | 3021 moves, 484 blocked, 1080 stalled, 415 out of reach, hash 5301a32a91547322
one grasp, 5,000 boxes     | 324 moves, 28 blocked, 107 stalled, 41 out of reach, hash 9445c61dce3399ae
500 grasps, 3 joints       | 0 moves, 0 blocked, 44380 stalled, 5620 out of reach, hash 9aa7e0cbc38aefdb
500 grasps, 100 joints     | 838 moves, 1662 blocked, 0 stalled, 0 out of reach, hash 108ba762d2ae5019
200,000 grasps             | 130503 moves, 45437 blocked, 20090 stalled, 3970 out of reach, hash 607f6c295698031f
