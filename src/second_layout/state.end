
823275326 8650 17 2 5845
