<svg xmlns="http://www.w3.org/2000/svg" viewBox="0 0 900 100" width="900" height="100">
  <defs>
    <path id="arches" fill="#23343c" opacity=".4" d="M8 0v-12a5 5 0 0 1 10 0V0zM25 0v-12a5 5 0 0 1 10 0V0zM42 0v-12a5 5 0 0 1 10 0V0z"/>
    <g id="low">
      <path d="M0 100V52h-2v-4h64v4h-2v48z"/>
      <use href="#arches" y="76"/><use href="#arches" y="100"/>
    </g>
    <g id="tall">
      <path d="M0 100V29h-2v-4h20l12-7 12 7h20v4h-2v71z"/>
      <use href="#arches" y="52"/><use href="#arches" y="76"/><use href="#arches" y="100"/>
    </g>
    <path id="palm" fill="#2f8f6b" d="M-2 100q4-30 1-58-12 0-18 12 0-15 14-15-9-5-18 0 8-11 22-3-2-9-9-12 12 0 12 12 10-11 21-2-9-2-16 4 14 2 14 16Q14 42 2 42q4 28 1 58z"/>
  </defs>
  <g opacity=".42">
    <use href="#low" x="10" fill="#ef8f7c"/><use href="#tall" x="72" fill="#f2c14e"/>
    <use href="#low" x="134" fill="#56b8b4"/><use href="#palm" x="222"/>
    <use href="#low" x="250" fill="#b79ad6"/><use href="#tall" x="312" fill="#f09bb4"/>
    <use href="#low" x="374" fill="#f2c14e"/><use href="#palm" x="460"/>
    <!-- The Capitolio. -->
    <path fill="#c2a988" d="M480 100V70h52V44h5q1-22 19-26V8l4-8 4 8v10q18 4 19 26h5v26h52v30z"/>
    <use href="#arches" x="530" y="68"/><use href="#arches" x="530" y="100"/>
    <use href="#arches" x="479" y="100"/><use href="#arches" x="581" y="100"/>
    <use href="#palm" x="662"/><use href="#tall" x="690" fill="#7fb0e6"/>
    <use href="#low" x="752" fill="#8cc47a"/><use href="#tall" x="814" fill="#56b8b4"/>
  </g>
</svg>
