.street {
  background:
    linear-gradient(#cdbb9c 0.4rem, #46424a 0) bottom / 100% 3.4rem no-repeat,
    url(./skyline.svg) center bottom 3.4rem / auto 6.5rem repeat-x;
}

ul {
  display: flex;
  align-items: end;
  justify-content: safe center;
  gap: clamp(1rem, 3vw, 3rem);
  height: 9.6rem;
  margin: 0;
  padding: 0 1rem 0.3rem;
  overflow-x: auto;
  list-style: none;
  scrollbar-width: thin;
}

li { position: relative; flex: 0 1 10.5rem; min-width: 7rem; margin: 0 }
p { display: flex; justify-content: center; gap: 0.4rem; margin: 0; color: #fff6e5; font-size: 0.85rem }
b { overflow: hidden; text-overflow: ellipsis; white-space: nowrap }
span { flex: none }
