.chain-buttons { display: grid; gap: 0.45rem; outline: none; }
