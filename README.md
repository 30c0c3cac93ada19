# Gain One Clap

Clap slightly faster than a partner who keeps trying to fall in with you, until you have lapped them
by exactly one beat. It's a full-screen terminal game.

    stet build
    tmp/main
