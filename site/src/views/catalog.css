select { width: auto; max-width: 16rem }
