Never change these files. Each holds the words that one edition of the word list brought, and a saved hunt is played again in the edition that it began with. To add words, add a file here and an edition in src/river.stet.
