const book = Logbook {
  entries: [
    Entry { tick: 10, bottled: 5, is_pedaling: true },
    Entry { tick: 20, bottled: 30, is_pedaling: true },
    Entry { tick: 30, bottled: 32, is_pedaling: false },
    Entry { tick: 40, bottled: 50, is_pedaling: true },
  ],
}

expect book.strokes() == [(0, 20), (30, 40)]
expect book.pace(34, 40) == [(0, 0), (10, 5), (20, 30), (30, 32), (34, 40)]
expect Logbook {}.strokes().is_empty()
