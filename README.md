# Same Moves, Same Tick

A UDP relay for games in which every computer runs the whole game and only button presses travel.

    stet build
    tmp/main --listen 127.0.0.1:7777
