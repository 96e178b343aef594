# Last Chair Down

A terminal puzzle of closing a mountain's lifts and runs so that no skier is left in the wrong valley.
