 Pick and roll                                      Draw  Pictures  Sheets
 ┌─────────────────┬───────────┬─────────────────┐ Picture 1 of 4
 │   .             │   _____   │             .   │
 │   .             │     O     │  A━━━━━━━━━━━━4 │ A: 4 cuts to the left block.
 │   .             │ ◄━━━━━━━━━━━━           .   │
 │   .             │           │             .▲  │ B: 2 cuts to the right
 │    .            │           │            . ┃  │ corner.
 │     .           │           │           . B   │
 │      .          │           │ X        . ╱    │ C: 5 screens for 1 at the top
 │       .         │           │         .  ┃    │ of the key.
 │     3   .       └───────────5       .   2     │
 │           .                ┃      .           │
 │              .        X    ┻   .              │
 │                 .  .  .  .  .                 │
 │                      (1)                      │
 │                                               │
 │                                               │
 │                                               │
 │                                               │
 │                    .  .  .                    │
 │                  .         .                  │
 └───────────────────────────────────────────────┘

 ← → step through the pictures  w write them  f flip  Tab next  ? help  q quit
