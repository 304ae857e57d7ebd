.choices { max-height: 50dvh; overflow-y: auto }
