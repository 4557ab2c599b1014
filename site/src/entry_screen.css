.stats { margin-block: 1.5rem }
.notes { margin: 0 }
