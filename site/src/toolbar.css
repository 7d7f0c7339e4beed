.toolbar { display: flex; flex-wrap: wrap; align-items: center }

.brushes { display: flex; gap: .375rem }
