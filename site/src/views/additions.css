select { width: 9rem }
input { display: inline-block; width: 7rem; text-align: right }
