.segmented button { flex: 1 }
