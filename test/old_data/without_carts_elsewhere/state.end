
630794675 13958 14 2 5488
