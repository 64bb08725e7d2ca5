            40              20
    ┏━━━━━━━━━━━━━━━━━┳══════════════╗
    ┃                 ┆              ║
 30 ┃     2 STORY     ┆    GARAGE    ║
    ┃                 ┆              ║
    ┣┄┄┄┄┄┄┄┄┄┄┄┄┄┄┄┄┄╋══════════════╝
    │                 │
  8 │      PORCH      │
    │                 │
    ╰─────────────────╯
