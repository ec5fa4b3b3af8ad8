.total { font-weight: 700 }
