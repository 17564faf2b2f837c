.promises { display: grid; gap: 0.35rem; padding: 0.6rem 0.9rem; font-size: 0.88rem; line-height: 1.3; }
p, ol, li { margin: 0; }
ol { display: grid; grid-template-columns: repeat(auto-fill, minmax(min(100%, 14rem), 1fr)); gap: 0.35rem 1rem; padding: 0; list-style: none; }
li { display: flex; flex-wrap: wrap; align-items: baseline; gap: 0 0.5rem; padding-left: 0.5rem; border-left: 3px solid; }
