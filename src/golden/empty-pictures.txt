━━► cut   ~~► dribble   ••► pass   ━━┫ screen   X defender

Where everyone ends up
 ┌─────────────────┬───────────┬─────────────────┐
 │   .             │   _____   │             .   │
 │ 5 .             │     O     │             . 4 │
 │   .             │           │             .   │
 │   .             │           │             .   │
 │    .            │           │            .    │
 │     .           │           │           .     │
 │      .          │           │          .      │
 │       .         │           │         .       │
 │     3   .       └───────────┘       .   2     │
 │           .                       .           │
 │              .                 .              │
 │                 .  .  .  .  .                 │
 │                      (1)                      │
 │                                               │
 │                                               │
 │                                               │
 │                                               │
 │                    .  .  .                    │
 │                  .         .                  │
 └───────────────────────────────────────────────┘
