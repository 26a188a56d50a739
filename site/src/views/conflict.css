.alert { display: flex; flex-wrap: wrap; gap: 0.5rem; align-items: center; justify-content: space-between }
