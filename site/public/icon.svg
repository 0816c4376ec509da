<svg xmlns="http://www.w3.org/2000/svg" viewBox="0 0 32 32"><path d="M16 1l13 7.5v15L16 31 3 23.5v-15z" fill="#2c1a0c"/><path d="M16 6c3 5 7 8 7 13a7 7 0 0 1-14 0c0-5 4-8 7-13z" fill="#f5b21b"/></svg>
