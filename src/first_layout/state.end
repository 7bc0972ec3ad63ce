
317022878 52881 70 2 5243
