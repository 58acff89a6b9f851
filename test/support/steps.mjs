// Steps that the scripts share. The functions run in the page.

// The pause lets it draw the next button.
export async function press(...labels) {
  for (const label of labels) {
    await new Promise((resolve) => setTimeout(resolve, 50));
    click(label);
  }
}

export const texts = (...selectors) =>
  selectors.map((selector) =>
    [...document.querySelectorAll(selector)].map((found) => found.textContent).join(" "),
  );

// These win three stars on the sample bell, once it has had a cut from each ring.
export const winningPresses = [
  ...[1, 3, 3, 4, 6, 8, 8].map((number) => `Pencil a cut from ring ${number}`),
  "Cut the plan",
  "Take the metal",
  "Ring 4 lowers the hum by 20",
  "Ring 1 lowers the prime by 16",
  "Ring 3 lowers the tierce by 14",
  "Ring 8 lowers the quint by 18",
  "Ring 6 lowers the nominal by 22",
  "Hang the bell",
];
