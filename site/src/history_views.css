.history p { margin: 0; overflow-wrap: anywhere }
.when { flex: none; font-size: .8125rem }
