                                     |#######|######
                            ###|#####|#######|#########|#####
                 ###|####|#####|#####|#######|#########|########
               #|###|####|#####|#####|#######|#########|########
              ##|###|####|#####|#####|#######|#########|########
              ##|###|####|#####|#####|#######|#########|########
             ##||###|####|#####|#####|#######|#########|########
             ##|###||###||#####|#####|#######|#########|########
             ##|###|####|#####||####||######||########||########
             ##|###|####|#####|#####|#######|#########|#########
             ##|###|####|#####|#####|#######|#########|#########
            ##..###|####|#####|#####|#######|#########|#########
            ##..###.####.#####|#####|#######|#########|#########
            ##..##...##...###..####...####....####........######
            ##..##...##...##....##.....##......##..........#####
            ....##...##...##....##.....##......##..........#####
            .........##...##....##.....##......##..........#####
            ..............##....##.....##......##..........#####
           .....................##.....##......##..........#####
           ............................##......##..........#####
           ....................................##..........#####
           ................................................#####
           ................................................#####
           ................................................#####
           ...............................................######
           ...............................................######
           .....#####.....######.......########..........#######
          ######################################################
        ########################################################
    ############################################################
