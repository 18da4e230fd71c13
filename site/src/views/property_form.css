.holders { display: grid; grid-template-columns: repeat(auto-fill, minmax(9rem, 1fr)); gap: 0.375rem 1rem }
.holders label { align-items: center; overflow-wrap: anywhere }
.replacements { max-height: 16rem; overflow-y: auto; margin: 0; overflow-wrap: anywhere }
form > p { margin: 0 }
