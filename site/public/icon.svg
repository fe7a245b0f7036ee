<svg xmlns="http://www.w3.org/2000/svg" viewBox="0 0 32 32"><path d="M7 13 16 3l9 10" fill="none" stroke="#b9852c" stroke-width="2"/><rect x="2" y="12" width="28" height="17" rx="3" fill="#1d5c4a"/><path d="M8 18h16M11 23h10" stroke="#fbf3df" stroke-width="2.5" stroke-linecap="round"/></svg>
