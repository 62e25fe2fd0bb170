.who { --figure-size: 1.7rem; display: flex; align-items: center; gap: .5rem }
