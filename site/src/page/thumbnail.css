.thumbnail { flex: none; width: 3rem; height: 3rem }
