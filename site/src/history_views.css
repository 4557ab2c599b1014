.history p { margin: 0 }
.when { flex: none; font-size: .8125rem }
