Pick and roll
Player 5 Eve

 ┌─────────────────┬───────────┬─────────────────┐
 │   .             │   _____   │             .   │
 │   .             │     O     │             .   │
 │   .             │           │             .   │
 │   .             │       ₅   │             .   │
 │    .            │       ▲▲  │            .    │
 │     .           │       ┃  •│           .     │
 │      .          │        ╲  • X        .      │
 │       .         │       #3  │#4       .       │
 │         .       └────────┃──5  •    .         │
 │           .              ┃ ┃     •.           │
 │              .        X   ╲┻   .  •           │
 │                 .  .  .  .₅ .       ₁         │
 │                                               │
 │                                               │
 │                                               │
 │                                               │
 │                                               │
 │                    .  .  .                    │
 │                  .         .                  │
 └───────────────────────────────────────────────┘
━━► cut   ~~► dribble   ••► pass   ━━┫ screen   X defender   #1 picture

Start at the right elbow.

#1 Set a screen for Ava (1) at the top of the key, and stand still.

#3 Wait for Ava (1) to use your screen. Cut to the basket.

#4 Catch the pass from Ava (1).

That's your whole part.
