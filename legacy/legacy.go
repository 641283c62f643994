// Package legacy totals the time that callers spend listening to a telephone menu, and sorts each
// menu by popularity. It never moves an option from one menu to another.
package legacy

import (
	"cmp"
	"slices"
)

// Option is one announcement. It opens a submenu if it has one, and is a destination otherwise.
type Option struct {
	Name     string
	PromptMs int
	Submenu  []Option
}

// Calls has the number of calls to each destination, by its name.
type Calls map[string]int

// Popularity returns the number of callers who choose an option.
func Popularity(option Option, calls Calls) int {
	if len(option.Submenu) == 0 {
		return calls[option.Name]
	}
	total := 0
	for _, inner := range option.Submenu {
		total += Popularity(inner, calls)
	}
	return total
}

// ListeningMs returns the time that all the calls spend listening. A caller hears each menu as far
// as the end of the option that they choose.
func ListeningMs(menu []Option, calls Calls) int {
	total, heardMs := 0, 0
	for _, option := range menu {
		heardMs += option.PromptMs
		total += heardMs*Popularity(option, calls) + ListeningMs(option.Submenu, calls)
	}
	return total
}

// SortByPopularity returns a copy in which each menu announces its most popular options first.
func SortByPopularity(menu []Option, calls Calls) []Option {
	sorted := slices.Clone(menu)
	for i := range sorted {
		sorted[i].Submenu = SortByPopularity(sorted[i].Submenu, calls)
	}
	slices.SortStableFunc(sorted, func(a, b Option) int {
		return cmp.Compare(Popularity(b, calls), Popularity(a, calls))
	})
	return sorted
}
