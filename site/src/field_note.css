small { margin: 0 }
