Hill 1. Mill Rising runs. A rival's cave took the hill's water in 8 rounds.

                          ▽           ▽           ▽           ▽          ▽
                   ⣀⡠⠔⠚⠉⠉⣻⣿⣿⣿⣯⣉⠉⠉⠉⠉⠉⣩⠝⠋⠍⠉⠉⠉⠉⠉⠉⠉⠉⠉⠿⣿⣿⣯⣍⠉⠉⠉⠉⢉⣩⣿⣿⡿⠍⣍⠉⠉⠉⠉⠉⣉⣩⣽⠟⠋⢭⠉⠙⠒⠤⣀⡀
               ⢀⡤⠖⠋⠁   ⢰⠋ ⠘⢿⣿⣿⣿⣿⣶⣄  ⡇   ⠁ ⠄     ⠌ ⠈⠛⢿⣿⣷⣠⣴⣾⣿⣿⢿⡿⠁ ⠻⡀ ⣠⡶⠛⠋⠁ ⡂ ⠘⢄⡀   ⠉⠓⠦⣄
             ⣠⠞⠁      ⢀⡜    ⠈⠛⣿⣿⣿⣿⣷⡎⠁      ⠡ ⠄ ⠁    ⠘⢿⣿⣿⡿⠛⠉ ⣿⡇   ⠈⡟⠋     ⠐   ⠈⠐⢄     ⠙⢦⡀
          ⢀⡤⠞⠁     ⡀⠠⠐⠫     ⣠⣾⣿⣿⣿⣿⢿⠃      ⢀⡔⠚⢄       ⢰⣿⣿⠃   ⢻⣧ ⢀⡠⠊        ⠅  ⠄⠈⢐⠈⢄     ⠙⠦⣄
        ⢀⡴⠋     ⢀⠔    ⠈ ⣐⣴⣾⣿⣿⣿⣿⠟⠉⠌  ⠂⡀   ⣠⠞   ⠈⠂⢢   ⡠⢾⣿⣟    ⢈⣿⠔⠁         ⢀⢁⠊    ⠠  ⠐ ⡀   ⠈⠳⣄
      ⣠⠞⠉    ⡀⠤⣦⡀      ⣼⣿⣿⣿⣿⢟⠋⠁⢀⠂    ⠐⡤⠔⠁⠁       ⠣⣀⡎ ⠘⣿⣿⣆   ⣼⣟          ⣀⠖⠄     ⠠⠁  ⡠⠊⠅    ⠈⠙⢦⡀
    ⢠⠞⠁    ⢀⠎  ⠸⡈⠂⠄⡀⢀⣠⣴⣿⣿⣿⠩ ⠈⠘⡆⢂     ⢀⡇⠂⠠       ⣀⡠⠎ ⢂ ⠘⣿⣿⣄⠄⠖⠋⠻⣷⣄⡀     ⡴⠈  ⠈ ⠄ ⡀ ⡐  ⢸⠁  ⠈ ⠄    ⠙⢦
   ⣠⠏     ⡠⠚   ⢰⠁  ⣼⣿⣿⣿⣿⠟⠃⡂   ⠑⡤⢀    ⢸   ⠨⢀  ⡴⠐⠁⠁   ⠐ ⢼⣿⣿⠁    ⠈⠙⠛⠷⣦⣄⣀⠔⠃        ⠂⠆⡠⠒⠁     ⢐     ⠈⢧⡀
  ⡰⠃    ⠴⡈     ⡇  ⣸⣿⣿⣿⠯⣄  ⠐⡀   ⡇ ⠐⡀  ⠈⢣⡀   ⠄⠊⡁      ⢠⣶⣿⡿⠯⡀         ⠹⣷⣄⡀        ⡰⠪⠠        ⡴      ⠳⡀
⢀⡼⠁      ⠈⠐⠂⢄  ⣇⣴⣿⣿⣿⣿⠃ ⠘⢦⡀ ⢐   ⢳⡀ ⠈ ⠠  ⡇⠠⠁   ⠐⠠     ⣿⣿⠁  ⠈⠐⠄⣀       ⠈⠙⠿⣦⡀    ⡠⠔⠁⠌  ⠡   ⣀⠄⠚⠁       ⠹⣄
⠞            ⠣⣠⣿⣿⣿⡿⠋⠁    ⠈⢈⡶⡀   ⣇    ⢀⠑⠃⠁       ⠈⢠⣴⣾⣿⠏       ⢣         ⢹⣧⡀⡠⠂⠁   ⢂  ⠈⢀ ⡞            ⠘
           ⣀⣤⣶⣿⣿⣿⡟      ⡠⠊⠉⠨⠣⡀ ⢀⡇   ⡂  ⠈ ⠄       ⢸⣿⡏        ⢀⡜⠑⠄⡀       ⢹⣿⠦⣀     ⡂ ⢀⣠⠔⣇
         ⢠⣾⣿⣿⣿⡿⢿⠋⠢⡀    ⢸⠁  ⠠⠁⠈⠢⣸  ⠄⠐      ⠈⠄    ⢀⣿⣿⠃    ⢀⡀⠔⠐⠁   ⢸       ⠘⣿⡀⠘⠦⠠⡀  ⡂⣰⠁  ⠈⠢⢄⢀
       ⢠⣾⣿⣿⣿⠏⠁ ⢸   ⠑⢄⣀⠔⠁  ⢀⠐   ⡹⠈          ⣰⠃⠠  ⠸⣿⣯    ⡴⠁        ⠑⢄      ⠹⣿⡀   ⢉⡷⠔⠁      ⠈⠳⡀
       ⠘⣿⣿⣿⣷⣤⡀⢠⠎  ⢠⠔⠉     ⡂   ⣰⠁       ⢀⡀⠔⠊⢸  ⠡  ⠹⣿⣧⢀ ⠂ ⠢       ⢀ ⠂⠑⢀     ⣿⡇  ⡴⠉ ⠈⠠       ⡎
        ⠈⠻⢿⣿⣿⣿⣏ ⢀⠔⠊       ⠂⡠⠂⠁        ⣰⠋   ⠈⢆  ⠈ ⠠⣿⣿     ⠈ ⠂⢀ ⢀⠐⠁    ⠈ ⠠⢀⢸⡿⢀⣠⠔⠃     ⠈⠄ ⡀⠔⠈⠁
           ⢹⣿⣿⣿⡍          ⠹⢄      ⢀⢀⠄⠚⢳⡀    ⢸  ⢀⡠⠸⢿⣿⣦⣀      ⣴⠛⠄⣀         ⠸⣿⣅⡀        ⢁⢜⡀
         ⣀⣤⣶⣿⣿⠛⠁⠂⠄         ⠈⠢⠄⣀  ⡠⠃    ⠉⠓⠠⣀⢀⠇ ⣠⠞   ⠙⠻⢿⣿⣶⣄  ⢀⡟   ⠈⡆        ⠈⠉⣿⣆  ⡀⠄ ⠂⠈  ⢹
        ⣰⣿⣿⠟⠋⠁   ⠁⠂ ⠄⡀        ⣀⠕⡉          ⡻⣚⠈        ⠈⢻⣿⣧⡔⠁     ⠈⠢⣀⡀       ⠈⠛⠿⣮⡀      ⠈⠳⠤⡀
        ⠙⢟⢇       ⢀⠄⠊⠘⠤⡀     ⢸   ⠐ ⢀      ⢰⠁ ⠈⠢⢄    ⣀⣠⣴⣾⣿⠟⠁⢂    ⠠ ⠁ ⢳          ⠙⢷⣦⣄⡀    ⡤⠐⠁
         ⠈⣎⠂⠢⢀   ⢀⠇     ⠁⠒⡄⢀⠔⠈      ⠐⡀  ⡀⠔⠁    ⠘⢄⢀⣴⣿⡿⠟⠛⠉⠁   ⠁⠄⢀⠨     ⠙⠠⣄⡀        ⠈⠉⠻⣷⣄⠄⠔⠁
          ⡼   ⢑⢄⠔⠁        ⠕⠁          ⠂⡜        ⡀⣿⣿⠏       ⢀⢀⠔⠈         ⠙⠆         ⢀⠜⢿⣦⣄⡀
         ⢰⠁ ⢀⢀⠇ ⠈ ⠠⡀  ⢀ ⠂⠈             ⠈⢱   ⢀⡤⠚⠈⢸⣿⡏⠡      ⡰⠁             ⠈ ⠄       ⡜  ⠈⠙⢿⡆
         ⠈⢧⠊       ⠐⢀⠔                  ⠈⠑⠢⡠⠞   ⠈⢿⣿⡄ ⠁⠠⢀⡀⠔⠁                 ⠈ ⠄ ⢀⠠⠊     ⠘⣿⣦
           ⠑⢄      ⡠⠊                      ⠈⠳⡄   ⠘⣿⣿  ⠄⠁                      ⠈⠐⡇       ⣼⡟⠁
            ⠸⡀  ⡤⠐⠈                          ⠙⠢⣀ ⢠⣿⡿⡂                           ⠈⠒⠠⢀  ⢀⣠⡿⠃
             ⠑⢄⠜                                ⠑⣾⣿⡗                                ⠑⣴⡿⠋
      ≈ [Alder Well] ≈                    ≈≈ Mill Rising ≈≈                      Fern Keld
       32% · 7 to dig                      53% · cave open                    17% · 8 to dig
