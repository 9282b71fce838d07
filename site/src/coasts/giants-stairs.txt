                                     |#######|######
                            ###|#####|#######|#########|#####
                 ###|####|#####|#####|#######|########||########
               #|###|####|#####|#####|######||########|#########
              ##|###|####|#####|####||######|#########|#########
              ##|###|####|####||####|#######|#########|#########
             ###|###|###||####|#####|#######|#########|#########
             ##||##||###|#####|#####|#######|#####........######
             ##|###|####|#####|#####|#####....###..........#####
             ##|###|####|#####|####...###......##..........#####
             ##|###|####|####..###.....##......##..........#####
            ###|###|####.###....##.....##......##..........#####
            ##..###.###...##....##.....##......##..........#####
            ##..##...##...##....##.....##......##..........#####
            ##..##...##...##....##.....##......##..........#####
            ....##...##...##....##.....##......##..........#####
            .........##...##....##.....##......##..........#####
            ..............##....##.....##......##..........#####
           .....................##.....##......##..........#####
           ............................##......##..........#####
           ....................................##..........#####
           ................................................#####
           ................................................#####
           ................................................#####
           ...............................................######
           ...............................................######
           .....#####.....######.......########..........#######
          ######################################################
        ########################################################
    ############################################################
