<svg xmlns="http://www.w3.org/2000/svg" viewBox="0 0 32 32">
  <path fill="#e08a4c" d="M4 3Q16 7 28 3V15C28 25 21 31 16 31S4 25 4 15Z"/>
  <path fill="#140e0b" d="M7 15Q9 10 14 11Q13 16 7 15ZM25 15Q23 10 18 11Q19 16 25 15ZM12 25C12 17 20 17 20 25Q16 27 12 25Z"/>
</svg>
