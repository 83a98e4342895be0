.layer { flex: 1; display: flex; flex-direction: column; margin: 0; padding: 0 }
