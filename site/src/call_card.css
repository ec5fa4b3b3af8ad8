.call { display: flex; flex-wrap: wrap; align-items: center; justify-content: space-between }
.call p { margin: 0 }
form { max-width: none }
