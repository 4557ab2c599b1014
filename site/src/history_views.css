.history p { margin: 0 }
.history time { flex: none; font-size: .8125rem }
