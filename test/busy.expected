service 0: counts [1238790, 0, 632422, 410522, 0], delays [8, 21, 52], work 30.969737s
service 1: counts [1240403, 0, 626974, 426218, 0], delays [8, 21, 49], work 31.038085s
service 2: counts [1239496, 1, 621960, 439101, 0], delays [8, 21, 44], work 31.005335s
service 3: counts [1240598, 2, 618289, 450104, 0], delays [8, 21, 44], work 31.027984s
service 4: counts [1239563, 1, 613266, 458240, 0], delays [8, 21, 44], work 31.015692s
service 5: counts [1238496, 2, 609838, 466417, 0], delays [7, 21, 46], work 30.956179s
service 6: counts [1240254, 2, 605777, 472935, 0], delays [7, 21, 50], work 31.031516s
service 7: counts [1240580, 1, 604916, 480636, 0], delays [7, 21, 44], work 30.936346s
service 8: counts [1238401, 0, 601667, 485458, 0], delays [7, 21, 49], work 30.995893s
service 9: counts [1240281, 1, 599918, 490625, 0], delays [7, 21, 46], work 30.979788s
service 10: counts [1237094, 1, 596634, 493908, 0], delays [7, 21, 51], work 30.947481s
service 11: counts [1242924, 2, 597325, 499130, 0], delays [7, 21, 47], work 31.063401s
service 12: counts [1240394, 1, 594800, 501820, 0], delays [7, 20, 46], work 30.965347s
service 13: counts [1240410, 5, 593479, 504757, 0], delays [7, 20, 47], work 30.994195s
service 14: counts [1238959, 2, 591545, 506876, 0], delays [7, 20, 46], work 30.943358s
service 15: counts [1239377, 10, 591990, 510321, 0], delays [7, 20, 42], work 30.998854s
reports: counts [35895, 34105, 7985875, 0, 7985841], delays [9990411, 19791871, 19979341], work 718.402811s
host: 69103169 grants, checksum 4794786429240612656
