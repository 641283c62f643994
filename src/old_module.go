// The Go side of old_module.stet, which converts its menus to and from those of package legacy.
package main

import "shortermenus/legacy"

func ListeningMs(menu []Option, calls map[string]Int) Int {
	return legacy.ListeningMs(toLegacy(menu), calls)
}

func SortByPopularity(menu []Option, calls map[string]Int) []Option {
	return fromLegacy(legacy.SortByPopularity(toLegacy(menu), calls))
}

func toLegacy(menu []Option) []legacy.Option {
	converted := make([]legacy.Option, len(menu))
	for i, option := range menu {
		converted[i] = legacy.Option{Name: option.Name, PromptMs: option.PromptMs, Submenu: toLegacy(option.Submenu)}
	}
	return converted
}

func fromLegacy(menu []legacy.Option) []Option {
	converted := make([]Option, len(menu))
	for i, option := range menu {
		converted[i] = Option{Name: option.Name, PromptMs: option.PromptMs, Submenu: fromLegacy(option.Submenu)}
	}
	return converted
}
