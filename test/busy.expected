service 0: counts [1238790, 0, 632466, 410767, 0], delays [8, 21, 49], work 30.967719s
service 1: counts [1240403, 0, 626818, 426022, 0], delays [8, 21, 49], work 31.036028s
service 2: counts [1239496, 1, 621805, 438689, 0], delays [8, 21, 44], work 31.003242s
service 3: counts [1240598, 2, 618096, 449746, 0], delays [8, 21, 44], work 31.025887s
service 4: counts [1239563, 1, 613262, 458138, 0], delays [8, 21, 44], work 31.013562s
service 5: counts [1238496, 2, 609936, 466733, 0], delays [7, 21, 46], work 30.954094s
service 6: counts [1240254, 2, 605903, 473049, 0], delays [7, 21, 50], work 31.029485s
service 7: counts [1240580, 1, 604708, 481097, 0], delays [7, 21, 44], work 30.934268s
service 8: counts [1238401, 0, 601737, 485697, 0], delays [7, 21, 47], work 30.993833s
service 9: counts [1240281, 1, 599781, 490216, 0], delays [7, 21, 45], work 30.977742s
service 10: counts [1237094, 1, 596614, 493933, 0], delays [7, 21, 51], work 30.945383s
service 11: counts [1242924, 2, 597494, 499374, 0], delays [7, 21, 49], work 31.061329s
service 12: counts [1240394, 1, 594760, 501592, 0], delays [7, 20, 46], work 30.963303s
service 13: counts [1240410, 5, 593796, 505005, 0], delays [7, 20, 47], work 30.992156s
service 14: counts [1238959, 2, 591544, 506820, 0], delays [7, 20, 46], work 30.94132s
service 15: counts [1239377, 10, 591880, 510303, 0], delays [7, 20, 42], work 30.996794s
reports: counts [35900, 34100, 7985025, 0, 7984991], delays [9991355, 19791871, 19979726], work 718.440243s
host: 69103169 grants, checksum 4794786429240612656
