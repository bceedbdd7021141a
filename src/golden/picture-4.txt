 Pick and roll                                      Draw  Pictures  Sheets
 ┌─────────────────┬───────────┬─────────────────┐ Picture 4 of 4
 │   .             │   _____   │             .   │
 │   .             │     O     │             .   │ F: 1 passes to 5. Too near a
 │   .             4           │             . 2 │ defender!
 │   .             │       5   │             .   │
 │    .            │        ▲  │            .    │
 │     .           │          •│           .     │
 │      .          │           • X        .      │
 │       .         │           │F!       .       │
 │     3   .       └───────────┘  •    .         │
 │           .                      •.           │
 │              .        X        .  •           │
 │                 .  .  .  .  .      (1)        │
 │                                               │
 │                                               │
 │                                               │
 │                                               │
 │                                               │
 │                    .  .  .                    │
 │                  .         .                  │
 └───────────────────────────────────────────────┘

 ← → step through the pictures  w write them  f flip  Tab next  ? help  q quit
